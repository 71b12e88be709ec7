.sending { width: min(660px, 100vw - 24px); max-width: none }
