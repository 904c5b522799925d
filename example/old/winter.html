<!doctype html>
<title>Winter</title>
<a href="easter.html">Easter offers</a>
