<!doctype html>
<html lang="en">
<head>
  <meta charset="utf-8">
  <meta name="viewport" content="width=device-width, initial-scale=1">
  <meta name="description" content="Toss and jiggle a tray of threshed grain in a breeze, and watch the husks float away.">
  <title>The Winnowing Tray</title>
  %SCRIPTS%
  %STYLES%
</head>
<body></body>
</html>
