@import "stet/look";

@palette { color: #f5b731; gray: cool }

body { overflow: hidden; background: #17112e }

main { position: fixed; inset: 0; outline: none }

.sky { display: block; width: 100%; height: 100% }
