span {
  box-decoration-break: clone;
  -webkit-box-decoration-break: clone;
  padding-block: 3px;
}

.zone-code { background: var(--secondary); color: var(--muted-foreground); }
.zone-quote { background: light-dark(#f4eafa, #3a2a47); color: var(--muted-foreground); }

.mention { border-radius: 6px; }
.mention.zone-plain { background: var(--person-chip); color: white; }
.mention.zone-plain.crowd { background: var(--group-chip); }
.mention:not(.zone-plain) { outline: 1px dashed var(--input); outline-offset: -1px; }

/* A typed name counts, but it's paler than a chip, since the caret can go inside it. */
.mention.typed { border-radius: 3px; }

span.mention.zone-plain.typed {
  background: light-dark(#e2dcff, #372d73);
  color: inherit;
  outline: 1px solid var(--person-chip);
}
