.cover {
  position: relative;
  height: clamp(22rem, 64svh, 38rem);
}

h1 {
  position: absolute;
  inset: 1.25rem 1rem auto;
  margin: 0;
  font-size: clamp(2rem, 6vw, 3.75rem);
  line-height: 1.05;
  text-align: center;
  text-shadow: 0 3px 0 #fff9;
}
