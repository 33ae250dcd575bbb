<!doctype html>
<html lang="en">
<head>
  <meta charset="utf-8">
  <meta name="viewport" content="width=device-width, initial-scale=1">
  <title>Where the Lanes Rejoin</title>
  <meta name="description" content="Walk out of a foggy village, come back turned or mirrored, and map how the edges of its world are joined.">
  <link rel="icon" href="/icon.svg">
  %SCRIPTS%
  %STYLES%
</head>
<body></body>
</html>
