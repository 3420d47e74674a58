<!doctype html>
<html lang="en">
<head>
  <meta charset="utf-8">
  <meta name="viewport" content="width=device-width, initial-scale=1">
  <title>Every Flush Just Once</title>
  <meta name="description" content="A logic puzzle: color the plates of a stegosaurus herd so that every run of three colors appears exactly once.">
  <meta name="theme-color" content="#1d2140">
  <link rel="icon" href="/icon.svg">
  %SCRIPTS%
  %STYLES%
</head>
<body></body>
</html>
