<!doctype html>
<html lang="en">
<head>
  <meta charset="utf-8">
  <meta name="viewport" content="width=device-width, initial-scale=1">
  <title>The Gossiping River</title>
  <meta name="description" content="Whisper words into a river, hear what reaches the sea, and work out how each stretch mispronounces them.">
  %SCRIPTS%
  %STYLES%
</head>
<body></body>
</html>
