/* It's as tall as the big button beside it, and takes no more room than its words need. */
button {
  flex-direction: column;
  gap: 0;
  width: 4.4rem;
  height: auto;
  padding: 0;
  border: 0;
  border-radius: 12px;
  background: linear-gradient(#2f7391, #1f5069);
  box-shadow: 0 4px 0 #11303f;
  color: var(--parchment);
  font-size: 0.85rem;
  line-height: 1.05;
  white-space: normal;
  touch-action: none;
  user-select: none;
  -webkit-user-select: none;
}
