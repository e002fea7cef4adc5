ul { display: grid; gap: 0.6rem; padding: 0; list-style: none; outline: none }

li {
  display: grid;
  gap: 0.45rem;
  margin: 0;
  padding: 0.6rem 0.7rem;
  border-radius: var(--radius);
  background: color-mix(in srgb, var(--brass) 16%, var(--card));
}
.too-long { background: color-mix(in srgb, var(--poppy) 9%, var(--card)) }
.too-long b { color: light-dark(#a81c22, #ff9c9c) }

.remedies { display: flex; flex-wrap: wrap; align-items: center; gap: 0.4rem }
.remedies button { max-width: 100%; background: var(--card); box-shadow: 0 0 0 1px var(--border) }
.clear { display: flex; align-items: center; gap: 0.4rem; color: light-dark(#2c6b35, #8fd39a) }
