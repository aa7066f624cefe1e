<!doctype html>
<html lang="en">
<head>
  <meta charset="utf-8">
  <meta name="viewport" content="width=device-width, initial-scale=1">
  <meta name="description" content="Throw a ball onto a moving circular staircase, and hunt for bounces that repeat forever.">
  <meta name="theme-color" content="#0e0b1f">
  <link rel="icon" href="/icon.svg">
  <title>The Endless Bouncing Stair</title>
  %SCRIPTS%
  %STYLES%
</head>
<body></body>
</html>
