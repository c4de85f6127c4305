<!doctype html>
<html lang="en">
<head>
  <meta charset="utf-8">
  <meta name="viewport" content="width=device-width, initial-scale=1">
  <title>One Good Pencil Mark</title>
  <meta name="description" content="A sudoku trainer. Erase one candidate, show why, and practice the patterns that you keep overlooking.">
  <link rel="icon" href="/icon.svg">
  %SCRIPTS%
  %STYLES%
</head>
<body></body>
</html>
