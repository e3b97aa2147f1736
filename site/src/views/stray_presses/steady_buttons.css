/* In a very tall window, a scroll bar that came and went would move the buttons. */
:global(html) { overflow-y: scroll; }
