<!doctype html>
<html lang="en">
<head>
  <meta charset="utf-8">
  <meta name="viewport" content="width=device-width, initial-scale=1">
  <title>Stay on the Shore</title>
  <meta name="description" content="Fall into the Mandelbrot set with one button, and keep the coastline in view.">
  <meta name="theme-color" content="#050f1f">
  <link rel="icon" href="icon.svg">
  %SCRIPTS%
  %STYLES%
</head>
<body></body>
</html>
