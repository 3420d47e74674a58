// The herds, addresses, saves and words that several files' tests use. Plates are written as
// helpers.tests reads them.

// Easy 1, which is the herd that a new browser opens.
pub const first_herd = "/?level=easy&herd=1"
pub const first_givens = "BB...G. ...RR.R. ...B... ..B..R.. .G..B.."
pub const first_answer = "BBRGGGB BGGRRGRG GBGBBBG GRBRRRBB RGBRBGR"
pub const with_a_red = "BBR..G. ...RR.R. ...B... ..B..R.. .G..B.."
pub const with_a_gold = "BB.G.G. ...RR.R. ...B... ..B..R.. .G..B.."
pub const with_red_and_gold = "BBRG.G. ...RR.R. ...B... ..B..R.. .G..B.."

// Easy 1 once it has been begun. Red is crossed out on plate 6 too.
pub const begun = "BB.GGG. ...RR.R. ...B... ..B..R.. .G..B.."

// Easy 1's colors as a link carries them.
pub const letters_with_a_red = "bbrxxgx-xxxrrxrx-xxxbxxx-xxbxxrxx-xgxxbxx"
pub const link_with_a_red = "{first_herd}&colors={letters_with_a_red}"
pub const solved_link = "{first_herd}&colors=bbrgggb-bggrrgrg-gbgbbbg-grbrrrbb-rgbrbgr"

// Hard 6, and a link to it whose hint takes five sentences.
pub const hard_herd = "/?level=hard&herd=6"
pub const hard_link = "{hard_herd}&colors=xxxxgxgxxrx-xrgxbxgxxrx-xrxxbggrxrx"
pub const hard_link_plates = "....G.G..R. .RG.B.G..R. .R..BGGR.R."

pub const link_question = "Replace your colors with the link's?"
pub const damage_warning = "Something saved couldn't be read, so a herd may have started afresh."

// This is just what the page wrote when it kept everything under one key, after the hard link had
// been opened and the first herd begun.
pub const older_save =
  `{"recent":[{"level":"hard","number":6},{"level":"easy","number":1}],"plates":{`
    + `"hard-6":[null,null,null,null,"gold",null,"gold",null,null,"red",null,null,"red","gold",null,`
    + `"blue",null,"gold",null,null,"red",null,null,"red",null,null,"blue","gold","gold","red",null,`
    + `"red",null],"easy-1":["blue","blue",null,"gold","gold","gold",null,null,null,null,"red","red",`
    + `null,"red",null,null,null,null,"blue",null,null,null,null,null,"blue",null,null,"red",null,`
    + `null,null,"gold",null,null,"blue",null,null]},`
    + `"notes":{"hard-6":[],"easy-1":[{"color_plate":[6,"red"]}]}}`
