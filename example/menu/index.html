<!doctype html>
<title>Menu</title>
<link rel="stylesheet" href="../css/main.css">
<h2 id="bread">Bread</h2>
<h2 id="Cakes">Cakes</h2>
<a href="prices.pdf">Prices</a>
