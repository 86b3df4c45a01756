<!doctype html>
<html lang="en">
<head>
  <meta charset="utf-8">
  <meta name="viewport" content="width=device-width, initial-scale=1">
  <meta name="description" content="Steal from a fruitcake, then push the remains together so neatly that the neighbor takes it back as whole.">
  <title>The Untouched Fruitcake</title>
  %SCRIPTS%
  %STYLES%
</head>
<body></body>
</html>
