# Blind playtest session broker

An HTTP service where board game designers earn credits by testing other people's prototypes, and
spend them on blind playtests of their own.
