.fins path {
  fill: none;
  stroke-width: 7.4;
  stroke-linecap: round;
  transition: stroke 0.7s;
}

.fins .headers {
  stroke: #3b4562;
  stroke-width: 4;
}
