<!doctype html>
<html lang="en">
<head>
  <meta charset="utf-8">
  <meta name="viewport" content="width=device-width, initial-scale=1">
  <title>Vowels Let the Water In</title>
  <meta name="description" content="Build crossword sea walls around badly pitched tents. Consonants hold back the tide, and vowels leak.">
  %SCRIPTS%
  %STYLES%
</head>
<body></body>
</html>
