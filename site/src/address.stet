// The page's address, such as "?level=hard&herd=12". A link that's copied has "&colors=" too.
import browser
import router
import ./puzzle_ids { PuzzleId }

pub fn named_herd() -> PuzzleId? { PuzzleId.parse(router.query("level"), router.query("herd")) }

// Colors mean nothing without their herd.
pub fn linked_colors() -> Text? {
  if named_herd() is none { none } else { router.query("colors") }
}

// The address always names the open herd, so it can be sent to a friend as it is. It loses a link's
// colors, since they'd give the player's work away.
pub fn show(id: PuzzleId) { router.replace(query_for(id)) }

// It's built afresh, since colors that came after a "#" in the address would be lost.
pub fn link_to(id: PuzzleId, letters: Str) -> Text {
  "{window.location.origin}{window.location.pathname}{query_for(id)}&colors={letters}"
}

fn query_for(id: PuzzleId) -> Href { "?level={id.level.name}&herd={id.number}" }
