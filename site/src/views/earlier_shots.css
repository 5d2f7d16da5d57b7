span { max-width: min(26rem, 100vw - 4rem); overflow: hidden; text-overflow: ellipsis; }
