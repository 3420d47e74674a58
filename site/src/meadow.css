svg {
  display: block;
  width: 100%;
  max-height: max(22rem, 100dvh - 13rem);
  overflow: visible;
  user-select: none;
  touch-action: manipulation;
  -webkit-tap-highlight-color: transparent;
}
