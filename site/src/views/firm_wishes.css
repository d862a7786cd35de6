.pill { gap: 0.4rem; padding: 0.3rem 0.7rem 0.3rem 0.55rem; font-size: 0.85rem }
