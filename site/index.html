<!doctype html>
<html lang="en">
<head>
  <meta charset="utf-8">
  <meta name="viewport" content="width=device-width, initial-scale=1">
  <title>Collar Track Checker</title>
  <meta name="description" content="Marks doubtful positions in animal collar data, and shows how much each one distorts the range.">
  %SCRIPTS%
  %STYLES%
</head>
<body></body>
</html>
