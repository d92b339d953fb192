<!doctype html>
<html lang="en">
<head>
  <meta charset="utf-8">
  <meta name="viewport" content="width=device-width, initial-scale=1">
  <title>The Broom Answers Back</title>
  <meta name="description" content="A rhythm puzzle. Work out what the tap dancer danced, and how the broom downstairs answered.">
  <meta name="theme-color" content="#14152b">
  <link rel="icon" href="icon.svg">
  %SCRIPTS%
  %STYLES%
</head>
<body></body>
</html>
