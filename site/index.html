<!doctype html>
<html lang="en">
<head>
  <meta charset="utf-8">
  <meta name="viewport" content="width=device-width, initial-scale=1">
  <title>Trading With a Magpie</title>
  <meta name="description" content="A magpie brings you trinkets for food, and what you pay teaches her what to steal.">
  <link rel="icon" href="/magpie.svg">
  %SCRIPTS%
  %STYLES%
</head>
<body></body>
</html>
