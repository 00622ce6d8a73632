<!doctype html>
<html lang="en">
<head>
  <meta charset="utf-8">
  <meta name="viewport" content="width=device-width, initial-scale=1">
  <title>The Squid’s Long Arms</title>
  <meta name="description" content="Flick a deep-sea squid’s arms, and hear their ripples become the waveforms of the notes you hold.">
  <meta name="theme-color" content="#061624">
  <link rel="icon" href="/icon.svg">
  %SCRIPTS%
  %STYLES%
</head>
<body></body>
</html>
