<!doctype html>
<html lang="en">
<head>
  <meta charset="utf-8">
  <meta name="viewport" content="width=device-width, initial-scale=1">
  <title>Stepping Stones of Bone</title>
  <meta name="description" content="Build short-lived towns of whale bone and sunken wood, and carry their residents across the abyss.">
  %SCRIPTS%
  %STYLES%
</head>
<body></body>
</html>
