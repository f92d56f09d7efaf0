.jump {
  display: flex;
  align-items: center;
  gap: 0.35rem;
  justify-self: start;
  background: none;
  color: #ffcf87;
  font-weight: 600;
  text-align: start;
  text-decoration: underline;
  text-underline-offset: 0.2em;
}
