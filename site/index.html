<!doctype html>
<html lang="en">
<head>
  <meta charset="utf-8">
  <meta name="viewport" content="width=device-width, initial-scale=1">
  <meta name="description" content="Flip a thick coin with exact speed and spin, and map the hidden stripes of heads and tails.">
  <link rel="icon" href="/icon.svg">
  <title>Heads, Tails or Edge</title>
  %SCRIPTS%
  %STYLES%
</head>
<body></body>
</html>
