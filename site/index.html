<!doctype html>
<html lang="en">
<head>
  <meta charset="utf-8">
  <meta name="viewport" content="width=device-width, initial-scale=1">
  <title>Battery Rotation Board</title>
  <meta name="description" content="A warehouse board that rotates scanner batteries, plans swaps, and tells worn batteries from hungry scanners and cold rooms.">
  <link rel="icon" href="/icon.svg">
  %SCRIPTS%
  %STYLES%
</head>
<body></body>
</html>
