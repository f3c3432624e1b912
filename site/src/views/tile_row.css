ol { container-type: inline-size; display: flex; justify-content: center; gap: 1.4%; width: 100%; margin: 0.4rem 0; padding: 0; list-style: none }
li { position: relative; width: min(13%, 4.6rem); margin: 0; animation: pop 0.35s backwards }
.unused { opacity: 0.6; scale: 0.88 }
