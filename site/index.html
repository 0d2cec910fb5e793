<!doctype html>
<html lang="en">
<head>
  <meta charset="utf-8">
  <meta name="viewport" content="width=device-width, initial-scale=1">
  <title>The Gifts Got Loose</title>
  <meta name="description" content="A party puzzle. Exchange two living presents, and both bolt round the table, shuffling every gift they pass.">
  <link rel="icon" href="/icon.svg">
  %SCRIPTS%
  %STYLES%
</head>
<body></body>
</html>
