<!doctype html>
<html lang="en">
<head>
  <meta charset="utf-8">
  <meta name="viewport" content="width=device-width, initial-scale=1">
  <title>Doughnut into Mug</title>
  <meta name="description" content="Knead a wobbling lump into any shape that has the same number of holes.">
  %SCRIPTS%
  %STYLES%
</head>
<body></body>
</html>
