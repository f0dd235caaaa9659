fieldset { display: grid; gap: 8px; padding: 0; border: 0; }

.level {
  display: flex;
  align-items: center;
  gap: 10px;
  width: 100%;
  padding: 11px 14px;
  border: 1px solid var(--edge);
  border-radius: 10px;
  cursor: pointer;
}
.level:has(:checked) { border-color: var(--primary); background: #5eb4ea14; }
.level input { margin: 0; }
.level span { margin-left: auto; color: var(--faint); }
