<!doctype html>
<html lang="en">
<head>
  <meta charset="utf-8">
  <meta name="viewport" content="width=device-width, initial-scale=1">
  <title>Price Book</title>
  <meta name="description" content="A record of shelf prices that exposes shrinking packages and says how many to buy.">
  <link rel="icon" href="/icon.png">
  %SCRIPTS%
  %STYLES%
</head>
<body></body>
</html>
