# Almoço
Prato feito 25,00
> Com arroz e feijão
choose two sides
- Farofa
- Batata frita 4,00
- Salada 2,50
Ponto da carne (obrigatório): mal passada, ao ponto, bem passada

Açaí 500 ml 18,00
choose up to 3 toppings
first topping free
- Granola 2,00
- Paçoca 3,00
- Morango 4,00
- Nutella 6,00

# Pizzas
Pizza grande
half and half, charged at the dearer half
- Mussarela 40,00
- Calabresa 45,00
- 4 queijos 52,00
- Camarão 62,00
Borda opcional: catupiry 8,00, cheddar 7,00

tamanhos: Broto, Média, Grande
Pizza da casa
escolha até 1 / 2 / 3 sabores, cobra-se o mais caro
- Mussarela 30,00 / 40,00 / 50,00
- Calabresa 32,00 / 42,00 / 52,00
- Camarão - / 62,00 / 75,00
borda opcional
- Catupiry - / 7,00 / 9,00

# Bebidas
Suco de laranja
escolha o tamanho: 300 ml 7,00, 500 ml 10,00

Coca-Cola 600 8,00
