.tree-buttons { display: flex; gap: .3rem; outline: none }
