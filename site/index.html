<!doctype html>
<html lang="en">
<head>
  <meta charset="utf-8">
  <meta name="viewport" content="width=device-width, initial-scale=1">
  <title>Why Our Gold Figures Differ</title>
  <meta name="description" content="Explains the gap between two valuations of the same gold, and drafts a courteous query.">
  %SCRIPTS%
  %STYLES%
</head>
<body></body>
</html>
