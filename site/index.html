<!doctype html>
<html lang="en">
<head>
  <meta charset="utf-8">
  <meta name="viewport" content="width=device-width, initial-scale=1">
  <meta name="description" content="See how much of each agent's voice reaches the neighboring headsets, shift by shift.">
  <link rel="icon" href="/icon.svg">
  <title>Call Floor Voice Spill</title>
  %SCRIPTS%
  %STYLES%
</head>
<body></body>
</html>
