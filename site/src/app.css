.desk {
  max-width: 72rem;
  margin-inline: auto;
  padding: 0 1.5rem 2rem;
}

header {
  display: flex;
  align-items: center;
  gap: 0.7rem;
  padding-block: 0.9rem;
}

h1 {
  margin: 0 auto 0 0;
  font-size: 1.6rem;
}

.practice {
  display: grid;
  grid-template-columns: minmax(0, max(26rem, 100dvh - 9.5rem)) minmax(19rem, 24rem);
  justify-content: center;
  align-items: start;
  gap: 2rem;
}

.side {
  display: grid;
  gap: 1.1rem;
  padding-top: 1.2rem;
}
