.tip { margin: 0; font-size: 0.8rem; color: #7a6448; }

@media (width < 47rem), (height < 42rem), (orientation: portrait) {
  .tip { display: none; }
}
