<!doctype html>
<html lang="en">
<head>
  <meta charset="utf-8">
  <meta name="viewport" content="width=device-width, initial-scale=1">
  <title>Inherited Formula Explained</title>
  <meta name="description" content="Paste a long spreadsheet formula, and read it as a decision tree in plain English.">
  %SCRIPTS%
  %STYLES%
</head>
<body></body>
</html>
