<!doctype html>
<title>About us</title>
<link rel="stylesheet" href="css/main.css">
<a href="./">Home</a>
<img src="img/Team.svg" alt="The team">
<img src="file:///Users/ann/Desktop/oven.jpg" alt="Our oven">
<a href="menu/#bread">Our bread</a>
<a href="menu/#cakes">Our cakes</a>
