<!doctype html>
<title>Corner Bakery</title>
<link rel="stylesheet" href="css/main.css">
<h1><img src="img/logo.svg" alt=""> Corner Bakery</h1>
<a href="about.html">About us</a>
<a href="https://maps.example/corner-bakery">Find us</a>
