<!doctype html>
<html lang="en">
<head>
  <meta charset="utf-8">
  <meta name="viewport" content="width=device-width, initial-scale=1">
  <title>One More Silly Requirement</title>
  <meta name="description" content="Seven tiles, one absurd sign-up form. Bank the pot, or risk one more password requirement.">
  <link rel="icon" href="/icon.svg">
  %SCRIPTS%
  %STYLES%
</head>
<body></body>
</html>
