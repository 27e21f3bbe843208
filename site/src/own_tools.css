.own-tools { display: flex; flex-wrap: wrap; gap: 0.5rem; margin-top: 0.8rem }
.own-tools button { border-color: #b49c72; background: #fff8; color: inherit }

@media (max-width: 44rem) {
  .own-tools { gap: 0.3rem; margin-top: 0.4rem }
  .own-tools button { padding-inline: 0.45rem }
}
