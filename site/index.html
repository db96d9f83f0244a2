<!doctype html>
<html lang="en">
<head>
  <meta charset="utf-8">
  <meta name="viewport" content="width=device-width, initial-scale=1">
  <title>Barrels in the Crypt</title>
  <meta name="description" content="A one-button game. Flood the crypt of an abbey to float its cider barrels over the walls and under the arches.">
  <link rel="icon" href="/barrel.svg">
  %SCRIPTS%
  %STYLES%
</head>
<body></body>
</html>
