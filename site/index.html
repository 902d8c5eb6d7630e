<!doctype html>
<html lang="en">
<head>
  <meta charset="utf-8">
  <meta name="viewport" content="width=device-width, initial-scale=1">
  <meta name="description" content="A small farming game: raise ducklings and rice in the same flooded terraces.">
  <title>Ducklings in the Rice</title>
  %SCRIPTS%
  %STYLES%
</head>
<body></body>
</html>
