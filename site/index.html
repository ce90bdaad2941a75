<!doctype html>
<html lang="en">
<head>
  <meta charset="utf-8">
  <meta name="viewport" content="width=device-width, initial-scale=1">
  <title>Three Squashy Dice</title>
  <meta name="description" content="Pinch and fling three putty dice, and see how squashing them upsets the circle in which each beats the next.">
  <link rel="icon" href="icon.svg">
  %SCRIPTS%
  %STYLES%
</head>
<body></body>
</html>
