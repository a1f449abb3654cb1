<!doctype html>
<html lang="en">
<head>
  <meta charset="utf-8">
  <meta name="viewport" content="width=device-width, initial-scale=1">
  <title>Stone Channels for Eels</title>
  <meta name="description" content="Lay channels, dams and baskets that work through flood and drought. A game inspired by the eel channels of the Gunditjmara people.">
  %SCRIPTS%
  %STYLES%
</head>
<body></body>
</html>
