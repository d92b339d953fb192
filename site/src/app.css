.page {
  max-width: 50rem;
  margin: 0 auto;
}
