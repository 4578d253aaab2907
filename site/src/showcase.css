.showcase { display: block; width: 100%; border-radius: 5% / 6% }
