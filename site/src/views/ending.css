.ending {
  text-align: center;
}

.ending .heirs {
  margin-block: 0.6rem 0;
  zoom: 1.7;
}

.ending .stats {
  grid-template-columns: repeat(3, 1fr);
}

.ending footer {
  justify-content: center;
}
