<!doctype html>
<html lang="en">
<head>
  <meta charset="utf-8">
  <meta name="viewport" content="width=device-width, initial-scale=1">
  <title>Runner and Guide Weeks</title>
  <meta name="description" content="A training calendar for a blind runner and her guides, worked by keyboard and screen reader.">
  %SCRIPTS%
  %STYLES%
</head>
<body></body>
</html>
