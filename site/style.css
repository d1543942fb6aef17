@import "stet/look";

@palette { color: #ffc933 }

main {
  position: fixed;
  inset: 0;
}

.picture {
  position: absolute;
  width: 100%;
  height: 100%;
}
