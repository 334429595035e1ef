.cover {
  display: grid;
  place-items: center;
  flex: none;
  align-self: start;
  width: 4.75rem;
  aspect-ratio: 2 / 3;
  padding: 0.5rem 0.4rem 0.5rem 0.6rem;
  overflow: hidden;
  border-radius: 2px 5px 5px 2px;
  background-image: linear-gradient(90deg, #0004, #fff2 5%, #0000 9%), linear-gradient(#fff1, #0004);
  box-shadow: 0 2px 6px #0003;
  color: #fbeede;
  font: italic 0.72rem/1.2 var(--font-heading);
  text-align: center;
}
.cover span {
  max-height: 100%;
  padding-block: 0.35rem;
  overflow: hidden;
  overflow-wrap: anywhere;
  border-block: 1px solid #fbeede77;
}
