.spiral {
  display: block;
  width: 100%;
  height: auto;
  cursor: crosshair;
}

.legend {
  display: flex;
  flex-wrap: wrap;
  gap: 0.2rem 1rem;
  justify-content: center;
  margin: 0;
  padding: 0;
  color: var(--faded);
  font-size: 0.85rem;
  list-style: none;
}

.legend li {
  display: flex;
  gap: 0.4rem;
  align-items: center;
  margin: 0;
}

.legend i {
  width: 0.7rem;
  height: 0.7rem;
  border: 2px solid #5ec8e5;
  border-radius: 50%;
}

.legend .past {
  background: #5ec8e5;
}

.legend .collision {
  border: 0;
  outline: 1.5px solid white;
  outline-offset: 1.5px;
  background: linear-gradient(to right, #5ec8e5 50%, #9bdb6e 50%);
}

.legend .planned-carry {
  border-color: var(--gold);
  border-radius: 0;
  rotate: 45deg;
}

.legend .planned-collision {
  border-color: var(--thriving);
  border-radius: 0;
}
