<!doctype html>
<html lang="en">
<head>
  <meta charset="utf-8">
  <meta name="viewport" content="width=device-width, initial-scale=1">
  <title>Whatever They Saw First</title>
  <meta name="description" content="Six chicks, a kitchen full of wrong mothers, and five days to talk them round to a hen.">
  %SCRIPTS%
  %STYLES%
</head>
<body></body>
</html>
