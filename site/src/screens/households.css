.counted-by { display: grid; padding-block: 0.3rem; font-size: 0.87rem }
