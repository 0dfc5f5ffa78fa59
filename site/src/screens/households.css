.counted-by { display: grid; font-size: 0.87rem }
