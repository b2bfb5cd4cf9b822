<!doctype html>
<html lang="en">
<head>
  <meta charset="utf-8">
  <meta name="viewport" content="width=device-width, initial-scale=1">
  <title>Border Land Swap</title>
  <meta name="description" content="Tidy a tangled frontier, and turn the border that you paint into a treaty.">
  %SCRIPTS%
  %STYLES%
</head>
<body></body>
</html>
