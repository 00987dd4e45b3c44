.refusal { margin-block: 0.4rem 0; max-width: none; font-size: 0.82rem; font-weight: 700; overflow-wrap: anywhere }
