Level: B1

More and more people are choosing to cycle to work. Although the journey sometimes takes
longer, it is cheaper than driving and much better for your health. Several cities have
built special lanes so that riders feel safer in heavy traffic. However, some shop owners
complain that their customers can no longer find anywhere to park in the town
{centre|center}.
