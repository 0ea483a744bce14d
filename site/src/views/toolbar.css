.tools {
  display: flex;
  flex-wrap: wrap;
  align-items: center;
  gap: 4px;
  margin-left: auto;
  background: none;
}

.sample { display: grid; padding-block: 3px; text-align: start }
.tools > :global(button) { color: #fff }
.tools > :global(button[aria-haspopup]) { background: #ffffff26 }
