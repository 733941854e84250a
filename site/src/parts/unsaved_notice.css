/* It stays in sight, since she may be far down a phone's screen when a save fails. */
.unsaved { position: sticky; top: 3.75rem; z-index: 5; padding-block: 0.6rem; box-shadow: 0 2px 10px rgb(0 0 0 / 20%); }
.stack { --gap: 0.4rem; }
